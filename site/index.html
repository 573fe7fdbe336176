<!doctype html>
<html lang="en">
<head>
  <meta charset="utf-8">
  <meta name="viewport" content="width=device-width, initial-scale=1">
  <title>A Close Shave for Comets</title>
  <meta name="description" content="Fly a razor over an ink-brushed comet, and trim its vapour before it spins apart.">
  %SCRIPTS%
  %STYLES%
</head>
<body></body>
</html>
