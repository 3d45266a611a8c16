<!doctype html>
<html lang="en">
<head>
  <meta charset="utf-8">
  <meta name="viewport" content="width=device-width, initial-scale=1">
  <title>Where the Cows Lie Down</title>
  <meta name="description" content="A puzzle about eight cows, their friendships and a blocked road.">
  %SCRIPTS%
  %STYLES%
</head>
<body></body>
</html>
