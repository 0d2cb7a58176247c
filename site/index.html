<!doctype html>
<html lang="en">
<head>
  <meta charset="utf-8">
  <meta name="viewport" content="width=device-width, initial-scale=1">
  <meta name="description" content="A stacked bar chart of twelve diners on inspection day, in which every segment is a raccoon.">
  <meta name="color-scheme" content="dark">
  <title>Stacked Raccoon Chart</title>
  %SCRIPTS%
  %STYLES%
</head>
<body></body>
</html>
