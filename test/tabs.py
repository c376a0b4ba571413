#!/usr/bin/env python3
"""Tabs that save at the same moment, and storage that's really full, in Chromium.

A page test's tabs take turns, so only this has the browser's own timing and its own limit.
"""
import functools
import http.server
import json
import os
import select
import shutil
import signal
import subprocess
import tempfile
import threading
import time

PATIENCE = 60  # seconds

# Back Garden's map with a par of 11, under two titles.
LINKS = {
    "One": "/#site=g2wtPm3ZcENPbmWCNAfxE2LCg_cBRkhFQ1RJQ8KD9wBFREFURUQLg98wj5CvmbgoA4ut-LLIvBAAwVDaGFcBAcBeWQMBwF5ZCQHCk47AXSPAb3IRAcBeWQACwVDaGEQCAsFQ2hhFBgLBUNoYTQ4CwVDaGFUQAsFQ2hhSBATBUNoYTAYEwVDaGEQOBMFQ2hhHEgTBUNoYQQgGwVDaGE4KBsFQ2hhMDAbBUNoYRQQHwYP3wG9yCgjBUNoYTxIIwVDaGEgOCcGD98BHowIKwVDaGEkECsFQ2hhTBgrBUNoYQQgKwVDaGEMKCsFQ2hhTAgzBUNoYWQQMwVDaGFcGDMFQ2hhUCAzBUNoYQwoMwVDaGFAMDMFQ2hhODgzBUNoYRRIMwVDaGEwBDcCRYwMNwJFjBQ3AkWMRDcBeWQYOwVDaGFQIDsFQ2hhCCQc",
    "Two": "/#site=g2wtPm3ZcENUd2-CNAfxE2LCg_cBRkhFQ1RJQ8KD9wBFREFURUQLg98wj5CvmbgoA4ut-LLIvBAAwVDaGFcBAcBeWQMBwF5ZCQHCk47AXSPAb3IRAcBeWQACwVDaGEQCAsFQ2hhFBgLBUNoYTQ4CwVDaGFUQAsFQ2hhSBATBUNoYTAYEwVDaGEQOBMFQ2hhHEgTBUNoYQQgGwVDaGE4KBsFQ2hhMDAbBUNoYRQQHwYP3wG9yCgjBUNoYTxIIwVDaGEgOCcGD98BHowIKwVDaGEkECsFQ2hhTBgrBUNoYQQgKwVDaGEMKCsFQ2hhTAgzBUNoYWQQMwVDaGFcGDMFQ2hhUCAzBUNoYQwoMwVDaGFAMDMFQ2hhODgzBUNoYRRIMwVDaGEwBDcCRYwMNwJFjBQ3AkWMRDcBeWQYOwVDaGFQIDsFQ2hhCCQc",
}

may_send_script = threading.Event()
may_send_script.set()


class Handler(http.server.SimpleHTTPRequestHandler):
    def do_GET(self):
        if self.path.endswith(".js"):
            may_send_script.wait(PATIENCE)
        super().do_GET()

    def log_message(self, *_):
        pass


class Browser:
    """Chromium, driven through a pipe by its debugging protocol."""

    def __init__(self, program, profile):
        (commands, self.sending), (self.replies, answers) = os.pipe(), os.pipe()
        self.process = subprocess.Popen(
            ["bash", "-c", f'exec "$@" 3<&{commands} 4>&{answers}', "bash", program, "--headless",
             "--no-sandbox", "--remote-debugging-pipe", "--disable-background-networking",
             f"--user-data-dir={profile}"],
            pass_fds=[commands, answers], start_new_session=True,
            stdout=subprocess.DEVNULL, stderr=subprocess.DEVNULL)
        self.unread, self.count = b"", 0

    def call(self, method, session=None, **params):
        self.count += 1
        message = {"id": self.count, "method": method, "params": params}
        if session:
            message["sessionId"] = session
        os.write(self.sending, json.dumps(message).encode() + b"\0")
        while True:
            while b"\0" not in self.unread:
                assert select.select([self.replies], [], [], PATIENCE)[0], f"no reply to {method}"
                self.unread += os.read(self.replies, 1 << 20)
            text, self.unread = self.unread.split(b"\0", 1)
            reply = json.loads(text)
            if reply.get("id") == self.count:
                return reply.get("result", {})

    def stop(self):
        os.killpg(self.process.pid, signal.SIGKILL)
        self.process.wait()


class Window:
    """Tabs that share their storage, which starts empty."""

    def __init__(self, browser, origin):
        self.browser, self.origin = browser, origin
        self.context = browser.call("Target.createBrowserContext")["browserContextId"]

    def __enter__(self):
        return self

    def __exit__(self, *_):
        self.browser.call("Target.disposeBrowserContext", browserContextId=self.context)

    def open(self, path="/"):
        target = self.browser.call(
            "Target.createTarget", url=self.origin + path, browserContextId=self.context)
        session = self.browser.call("Target.attachToTarget", flatten=True, **target)
        return Tab(self.browser, session["sessionId"])


class Tab:
    def __init__(self, browser, session):
        self.call = functools.partial(browser.call, session=session)

    def run(self, script):
        reply = self.call("Runtime.evaluate", expression=script, returnByValue=True)
        return reply.get("result", {}).get("value")

    def expect(self, script, wanted):
        deadline = time.monotonic() + PATIENCE
        while (found := self.run(script)) != wanted:
            assert time.monotonic() < deadline, f"{script} gave {found}, and not {wanted}"
            time.sleep(0.02)

    def shows(self, selector, *texts):
        self.expect(f"{matches(selector)}.map(it => it.textContent).sort()", sorted(texts))

    def click(self, name, within="body"):
        button = (f"{matches(within + ' button')}.find(it => "
                  f"(it.ariaLabel ?? it.textContent).includes({json.dumps(name)}))")
        self.expect(f"!!{button}", True)
        self.run(f"{button}.click()")

    def type(self, name):
        self.expect("!!document.querySelector('#name')", True)
        self.run("document.querySelector('#name').focus()")
        self.call("Input.insertText", text=name)

    def reload(self):
        self.run("window.is_old = true")
        self.call("Page.reload")
        self.expect("!window.is_old && !!document.querySelector('.panel')", True)


def matches(selector):
    return f"[...document.querySelectorAll({json.dumps(selector)})]"


SUBMIT = "document.querySelector('#name').form.requestSubmit()"

IS_TOLD = "document.body.textContent.includes('be saved on this device')"

FILL = """for (let size = 1 << 22, filler = ''; size; size >>= 1) {
  try { localStorage.filler = filler + 'x'.repeat(size); filler = localStorage.filler } catch {}
}"""


def links_open_together(window, titles, is_slow):
    if is_slow:
        may_send_script.clear()
    tabs = []
    for title in titles:
        tabs.append(window.open(LINKS[title]))
        time.sleep(1 if is_slow else 0)
    may_send_script.set()
    for tab, title in zip(tabs, titles):
        tab.shows(".panel h2", title)
    for tab, title in zip(tabs, titles):
        tab.reload()
        tab.shows(".panel h2, .sharing .par", title, "Par 11")
        tab.click("Campsites")
        tab.shows(".received .site strong", *set(titles))


def tent_is_pitched_as_a_link_loads(window, delay):
    playing = window.open()
    playing.type("sleep")
    loading = window.open(LINKS["One"])
    time.sleep(delay)
    playing.run(SUBMIT)
    loading.shows(".panel h2", "One")
    for tab in [playing, loading]:
        tab.reload()
    playing.shows("li .name", "SLEEP", "not pitched")
    playing.click("Campsites")
    playing.shows(".received .site strong", "One")


def storage_fills_up(window):
    first = window.open()
    first.shows(".panel h2", "Back Garden")
    first.run(FILL)
    for name in ["sleep", "night"]:
        first.type(name)
        first.run(SUBMIT)
        first.expect(IS_TOLD, True)
        first.click("Dismiss")
        first.shows(".toast")

    # Nothing is done between freeing the room and leaving.
    first.run("delete localStorage.filler")
    first.reload()
    first.shows("li .name", "SLEEP", "NIGHT")


def deleting_a_site_makes_room(window):
    tab = window.open()
    for name in ["Campsites", "Make a site", "Duck Pond"]:
        tab.click(name)
    tab.shows(".panel h2", "My site")
    for name in ["Campsites", "Back Garden"]:
        tab.click(name)
    tab.shows(".panel h2", "Back Garden")
    tab.run(FILL)
    tab.type("sleep")
    tab.run(SUBMIT)
    tab.expect(IS_TOLD, True)
    for name in ["Campsites", "Delete My site"]:
        tab.click(name)
    tab.click("Delete", within="dialog.confirm")
    tab.expect(IS_TOLD, False)

    # A new tab has only what was saved.
    window.open().shows("li .name", "SLEEP", "not pitched")


def main():
    program = os.environ.get("CHROME_PATH") or shutil.which("chromium")
    if not program:
        with open(os.environ["SKIP_FILE"], "w") as reason:
            reason.write("Chromium isn't on the PATH")
        return

    server = http.server.ThreadingHTTPServer(
        ("127.0.0.1", 0), functools.partial(Handler, directory=os.environ["SITE"]))
    threading.Thread(target=server.serve_forever, daemon=True).start()
    cases = [(links_open_together, titles, is_slow)
             for titles in [("One", "Two"), ("One", "One")] for is_slow in [True, False]]
    cases += [(tent_is_pitched_as_a_link_loads, delay) for delay in [0, 0.1, 0.2, 0.3]]
    cases += [(storage_fills_up,), (deleting_a_site_makes_room,)]
    with tempfile.TemporaryDirectory(ignore_cleanup_errors=True) as profile:
        browser = Browser(program, profile)
        try:
            for case, *details in cases:
                print(case.__name__, *details, flush=True)
                with Window(browser, f"http://127.0.0.1:{server.server_port}") as window:
                    case(window, *details)
        finally:
            browser.stop()


if __name__ == "__main__":
    main()
