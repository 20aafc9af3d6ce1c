<!doctype html>
<html lang="en">
<head>
  <meta charset="utf-8">
  <meta name="viewport" content="width=device-width, initial-scale=1">
  <meta name="description" content="Toss old plates onto a stone so that they crack into the shards that a mosaic needs.">
  <meta name="theme-color" content="#211915">
  <title>Break It for the Mosaic</title>
  %SCRIPTS%
  %STYLES%
</head>
<body></body>
</html>
