<!doctype html>
<html lang="en">
<head>
  <meta charset="utf-8">
  <meta name="viewport" content="width=device-width, initial-scale=1">
  <title>Dawn Bird Point Count</title>
  <meta name="description" content="A tap pad for ten-minute bird counts, which tells repeat calls from new birds and estimates how many were missed.">
  %SCRIPTS%
  %STYLES%
</head>
<body></body>
</html>
