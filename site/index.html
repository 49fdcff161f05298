<!doctype html>
<html lang="en">
<head>
  <meta charset="utf-8">
  <meta name="viewport" content="width=device-width, initial-scale=1">
  <title>The Rolling Burning Glass</title>
  <meta name="description" content="Roll a crystal ball through the sunlight, and scorch a fortune into paper.">
  %SCRIPTS%
  %STYLES%
</head>
<body></body>
</html>
