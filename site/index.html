<!doctype html>
<html lang="en">
<head>
  <meta charset="utf-8">
  <meta name="viewport" content="width=device-width, initial-scale=1">
  <title>One Long Peel</title>
  <meta name="description" content="Pare a paper apple in one ribbon, with a message running along it.">
  <link rel="icon" href="/apple.svg">
  %SCRIPTS%
  %STYLES%
</head>
<body></body>
</html>
