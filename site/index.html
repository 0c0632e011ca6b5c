<!doctype html>
<html lang="en">
<head>
  <meta charset="utf-8">
  <meta name="viewport" content="width=device-width, initial-scale=1">
  <title>Meet Over the River</title>
  <meta name="description" content="A cooperative card game. Build half a bridge, and meet a silent partner in the middle.">
  %SCRIPTS%
  %STYLES%
</head>
<body></body>
</html>
