<!doctype html>
<html lang="en" class="dark">
<head>
  <meta charset="utf-8">
  <meta name="viewport" content="width=device-width, initial-scale=1">
  <meta name="theme-color" content="#190b08">
  <meta name="description" content="A puzzle inspired by kolam. Settle each gap, so that one closed line circles every dot.">
  <title>One Line Around the Dots</title>
  <link rel="icon" href="icon.svg" type="image/svg+xml">
  %SCRIPTS%
  %STYLES%
</head>
<body></body>
</html>
