<!doctype html>
<html lang="en">
<head>
  <meta charset="utf-8">
  <meta name="viewport" content="width=device-width, initial-scale=1">
  <meta name="description" content="Cast drifting threads between two trees, and catch your supper at dusk.">
  <link rel="icon" href="/icon.svg">
  <title>Silk Across the Clearing</title>
  %SCRIPTS%
  %STYLES%
</head>
<body></body>
</html>
