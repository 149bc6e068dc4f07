<!doctype html>
<html lang="en">
<head>
  <meta charset="utf-8">
  <meta name="viewport" content="width=device-width, initial-scale=1">
  <title>Fireworks on the Count</title>
  <meta name="description" content="Sketch a picture, and fireworks draw it in the sky as the countdown ends.">
  <meta name="theme-color" content="#04050f">
  %SCRIPTS%
  %STYLES%
</head>
<body></body>
</html>
