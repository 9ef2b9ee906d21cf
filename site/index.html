<!doctype html>
<html lang="en">
<head>
  <meta charset="utf-8">
  <meta name="viewport" content="width=device-width, initial-scale=1">
  <title>Rights Chains</title>
  <meta name="description" content="Draw the contracts that pass a work between publishers, and find what was sold twice or never acquired.">
  %SCRIPTS%
  %STYLES%
</head>
<body></body>
</html>
