<!doctype html>
<html lang="en">
<head>
  <meta charset="utf-8">
  <meta name="viewport" content="width=device-width, initial-scale=1">
  <title>Mind the Guy Ropes</title>
  <meta name="description" content="A word puzzle. Pitch tents by naming them, and leave a clear midnight path to the washroom.">
  <link rel="icon" href="/icon.svg">
  %SCRIPTS%
  %STYLES%
</head>
<body></body>
</html>
