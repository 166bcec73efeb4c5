In the text
  dt = {{1, 2, 5}}       A list, named dt after the word before it
  {{size: 1, 2, 5}}      A list with a name of its own
  {{1..8}}               A range, which can stand among other values
  {{0..1 by 0.25}}       A range that adds a step
  {{1..64 times 2}}      A range that multiplies
  {{"a, b", ""}}         Quoted values; the quotes aren't written
  {{=dt}}                The value of dt again
  {{=#}}                 The run's number, such as 0007
  {{="{{"}}              Text to write as it is
  @@tie dt steps         These lists advance together
  @@exclude dt / dx > 0.5 and solver in (cg, gmres)
                         It has == != < <= > >= in + - * / and or not
  @@copy pots/POTCAR     Copy this file into each run's folder. Needs
                         --as. The path is from the sweep's folder

Keys
  Ctrl-N, Ctrl-P         Preview the next or the previous run
  Ctrl-R                 Show the table of runs
  Ctrl-X                 Export the files that are needed
  Ctrl-S, Ctrl-Q         Save, quit
  Ctrl-Z, Alt-Z          Undo, redo
  Ctrl-K, Ctrl-Y         Cut to the end of the line, put it back
  Ctrl-G                 Go to the mistake

In the table of runs
  Up, Down, Home, End    Choose the run to preview
  n, g                   Go to the next needed run, or to a number
  j, k                   Scroll the preview
