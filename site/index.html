<!doctype html>
<html lang="en">
<head>
  <meta charset="utf-8">
  <meta name="viewport" content="width=device-width, initial-scale=1">
  <title>Zellige: finding a pattern's symmetries</title>
  <meta name="description" content="Mark the mirrors, turns and repeats of Moroccan tile patterns, and test each with a transparent copy.">
  <link rel="icon" href="/star.svg">
  %SCRIPTS%
  %STYLES%
</head>
<body></body>
</html>
