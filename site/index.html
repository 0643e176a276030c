<!doctype html>
<html lang="en">
<head>
  <meta charset="utf-8">
  <meta name="viewport" content="width=device-width, initial-scale=1">
  <title>A Village for a Beagle</title>
  <meta name="description" content="Build a village that is scored by its smells, as a beagle follows the trails of yesterday’s errands.">
  <link rel="icon" href="/icon.svg">
  %SCRIPTS%
  %STYLES%
</head>
<body></body>
</html>
