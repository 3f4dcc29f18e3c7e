<!doctype html>
<html lang="en">
<head>
  <meta charset="utf-8">
  <meta name="viewport" content="width=device-width, initial-scale=1">
  <title>The Seam That Vanished</title>
  <meta name="description" content="Drill boreholes through folded and broken rock, and work out where the gold went.">
  <link rel="icon" href="favicon.svg">
  %SCRIPTS%
  %STYLES%
</head>
<body></body>
</html>
