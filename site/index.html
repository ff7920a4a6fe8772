<!doctype html>
<html lang="en">
<head>
  <meta charset="utf-8">
  <meta name="viewport" content="width=device-width, initial-scale=1">
  <title>Cash for the Huts</title>
  <meta name="description" content="A budget for a hut-to-hut walk: how much cash to carry between machines, and whether club membership pays.">
  %SCRIPTS%
  %STYLES%
</head>
<body></body>
</html>
