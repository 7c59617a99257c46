<!doctype html>
<html lang="en">
<head>
  <meta charset="utf-8">
  <meta name="viewport" content="width=device-width, initial-scale=1">
  <title>The Cone League</title>
  <meta name="description" content="Draw one line of traffic cones across town, and get selfish drivers home sooner.">
  <link rel="icon" href="/cone.svg">
  %SCRIPTS%
  %STYLES%
</head>
<body></body>
</html>
