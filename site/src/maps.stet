// The maps of the sites on the tour. `ground.read` has the key to them.

pub const back_garden = """
  . . . . . . . . W .
   * *     w w     *
  D E . M . . . U R .
           @
  . . L D . . . G . A

  . . . . N L E . . .
     =>=
  . . . . . O . . . H
               =<=
  . I S A C S . . . .

  . Y W T C P N E . L
   ~ ~ ~           *
  . . . T B . . . . .
  """

pub const duck_pond = """
  . . U . T . . . . . .
   *               w w
  A . . . A R D I . . .
     =>=           @
  . . . . S O E C . . T

  P N T O L I L Y C R .
         ~ ~ ~
  D . . . . . N . . N .
     =   ~ ~ ~   =
  . .^. W A R . .^. H .
     =           =
  E . . T . D M . . E .
   *                 *
  . . . . . A . . P . .
  """

pub const orchard = """
  H . . R B . . O . A . M
       *           *
  L . . . N D . . . E O .
               =<=
  . P O . . R . . . . . .
   *     *             *
  . . . . T T . . T L E .
     =       *
  A .v. . . . . . . . G W
     =             =
  . . . S I R . L .^. U .
         *         =
  . E . E . . . T . . E .
               *
  . C . . . . I S N . M .
   *   w w @           *
  . . . . . . . . . . . .
  """

pub const hedge_gap = """
  . . Y . H . . . . . . E .
               #         *
  O . . . . S R A . . . . .
     =>=       #     =
  . . . . A L O . P .v. E .
               #     =
  . D M . N C . . . . . . .
               #
  . . . . E S . W N . . E .

  . . . . I . I T . . . . .
               #       @ w
  S E . . U P . K . O . . .
       =       #         w
  . C .^. . R L . . . . . .
       =       #   =>=
  M . . . . . P S . . . D .
   *           #
  . . S . A . N . E . R . .
  """

pub const two_bridges = """
  . . T . . . . . . I A T .
   *         ~ ~         *
  H . . . Y U S . F . . . .
     =>=             =<=
  . . . . . . O S . . . . .
             ~ ~
  R L . . R . . R P . . . H
             ~ ~
  . . . E A . . O A . C I .
   w @         ~ ~
  . . . E M A . . T C . . .
   w           ~ ~     =
  . . . . L . N . E . .v. .
       =               =
  . R .^. E . . B . . . . S
       =       ~ ~
  . . . . A S R . T . E . .
   *           ~ ~       *
  . I . . . D . . . . . . .
  """

pub const back_to_back = """
  . . . . . N . . . . . B .
   *         # #         *
  . H . U E C O . A . M . L

  . R . . . . E . . . R R .
         =<=     =>=
  . . O . . . . . . . D I .
   #                     #
  . T S A . . . S M G P . .
   #         * *         #
  E . E . . V A . . . E I .
         =         =
  . . E .v. . D H .v. L . .
         =         =
  R . . . . B . Y . . . . .

  . I . D . . . . . A . I U
   ~ ~       @ w w     ~ ~
  . . . . . . . . . . . . .
  """

pub const island = """
  M . . E . . . . . . . . D .

  . . . . . . P R I S . . . .
     =>=               =<=
  R . . . V . . . U I . . . E
             ~ ~ ~ ~
  . L . . . . . . . . O N E .
           ~ ~ w w ~
  . . . E . E . . . T . . . N
     =         @   ~     =
  T .v. . . . . . . . S .^. .
     =     ~             =
  . . . . . . . R S . D . . .
           ~ ~   ~ ~
  . I . M S C A E T . T H . .

  . . S A . . . . A R T . W .
   *         =<=           *
  . E . A E . . . . H G W . .
   * *                   * *
  . . . . . . I . L . . . . .
  """

pub const walled_garden = """
  . . U . . . . B . S . . . .
   *           #           *
  L . . . E D D H . . . . T .
     =>=       #       =
  . . . . . M . . . . .v. I .
                       =
  . A . . R C L A . E . . L .
               #
  . S . . . E . . P P . R A .
   # #   # # # #     *
  L . . M . C I G . T . . . .
               #         =
  . . . . . T C T W D . .^. H
     =                   =
  . .^. N . . E . . E . . . .
     =                     #
  . . . . . . . . . . . . L .
           =>=     @       #
  . E . N . . . N . . . O S .
   *               w w     *
  . R . . . U . . . . . A . .
  """

pub const bank_holiday = """
  . C . . L . . O R . . T . A

  . . . . S . . . . . . . . .
     =>=       =       =<=
  D . . . . D .v. . F . . . .
               =
  . . . . E . . . . . I M L C
   *                       *
  . . T . D E . . W . E N . .
               @
  E H S T I . . . G H A N I .
             w w       *
  . U . . O . . . E . N . . .
       =                 =
  R . .^. . S H L . E T .^. E
       =                 =
  . . . . . . . . E W N . . .
             =<=
  A . T V A . . . . D Y P . .
   ~ ~                 ~ ~ ~
  . . . . . G . B . . . . . .
  """
