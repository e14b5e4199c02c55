<!doctype html>
<html lang="en">
<head>
  <meta charset="utf-8">
  <meta name="viewport" content="width=device-width, initial-scale=1">
  <title>The Crossword Dam</title>
  <meta name="description" content="Melt letters from a dam of interlocking words, leaving only real words behind, until the lake escapes.">
  <meta name="theme-color" content="#0d1730">
  <link rel="icon" href="/icon.svg">
  %SCRIPTS%
  %STYLES%
</head>
<body></body>
</html>
