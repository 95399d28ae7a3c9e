<!doctype html>
<html lang="en">
<head>
  <meta charset="utf-8">
  <meta name="viewport" content="width=device-width, initial-scale=1">
  <title>Pictures Through the Candy</title>
  <meta name="description" content="Draw a design, and stretch, bundle and slice it into sweets.">
  %SCRIPTS%
  %STYLES%
</head>
<body></body>
</html>
