# Mill Road, sheet 1
  |0+00     |1+00     |2+00               |3+00     |5+00
  ---------------------------------------------------
      <--
  ====================-=-=-=-=-=-=-=-=-=-=-=-=-=-=-=-
      -->
  ------------\     -----------           -----------
               \      -->  v    [Elm St]
                \--------------

# Sheet 2 repeats 4+00 to 5+00
  |4+00     |5+00     |8+00     |12+00    |13+00
  -----------------------------------------

  -=-=-=-=-=-=-=-=-=-=- - - - - - - - - - -

  --------------\   - - - - - - -----------
                 \     -->
                  \--------------
