<!doctype html>
<html lang="en">
<head>
  <meta charset="utf-8">
  <meta name="viewport" content="width=device-width, initial-scale=1">
  <title>Dropped Stitch</title>
  <meta name="description" content="A knitting game where a bad draw runs a ladder down your work.">
  <meta name="theme-color" content="#1f2b38">
  <link rel="icon" href="/icon.svg">
  %SCRIPTS%
  %STYLES%
</head>
<body></body>
</html>
