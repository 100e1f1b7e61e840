<!doctype html>
<html lang="en">
<head>
  <meta charset="utf-8">
  <meta name="viewport" content="width=device-width, initial-scale=1">
  <title>Across the Sleeping Giant</title>
  <meta name="description" content="A game of timing. Cross a sleeping giant, and cancel each footstep with the next.">
  %SCRIPTS%
  %STYLES%
</head>
<body></body>
</html>
