<!doctype html>
<html lang="en">
<head>
  <meta charset="utf-8">
  <meta name="viewport" content="width=device-width, initial-scale=1">
  <title>The Endless Almond Orchard</title>
  <meta name="description" content="Turn slowly in a perfectly planted orchard, and find the avenues that open at simple fractions.">
  <link rel="icon" href="/blossom.svg">
  %SCRIPTS%
  %STYLES%
</head>
<body></body>
</html>
