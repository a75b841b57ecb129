<!doctype html>
<html lang="en">
<head>
  <meta charset="utf-8">
  <meta name="viewport" content="width=device-width, initial-scale=1">
  <title>What Makes a Caricature</title>
  <meta name="description" content="Pull an invented face away from the average, and see why its own differences keep a likeness that a stock big nose loses.">
  %SCRIPTS%
  %STYLES%
</head>
<body></body>
</html>
