<!doctype html>
<html lang="en">
<head>
  <meta charset="utf-8">
  <meta name="viewport" content="width=device-width, initial-scale=1">
  <title>Where Search Hours Help Most</title>
  <meta name="description" content="Divide a search exercise's team hours among mountain areas, for the best chance of finding a missing walker.">
  <link rel="icon" href="/icon.svg">
  %SCRIPTS%
  %STYLES%
</head>
<body></body>
</html>
