<!doctype html>
<html lang="en">
<head>
  <meta charset="utf-8">
  <meta name="viewport" content="width=device-width, initial-scale=1">
  <title>Atlas of Black Hole Orbits</title>
  <meta name="description" content="Brush a grid of particles around a nonrotating black hole, and see which orbit, escape or fall in.">
  %SCRIPTS%
  %STYLES%
</head>
<body></body>
</html>
