<!doctype html>
<html lang="en">
<head>
  <meta charset="utf-8">
  <meta name="viewport" content="width=device-width, initial-scale=1">
  <meta name="description" content="Shape an acacia grove using only the appetites of three giraffes.">
  <link rel="icon" href="/icon.svg">
  <title>Topiary by Giraffe</title>
  %SCRIPTS%
  %STYLES%
</head>
<body></body>
</html>
