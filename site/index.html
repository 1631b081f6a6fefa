<!doctype html>
<html lang="en">
<head>
  <meta charset="utf-8">
  <meta name="viewport" content="width=device-width, initial-scale=1">
  <title>Keep the Donkey Undecided</title>
  <meta name="description" content="A card game of rising stakes. Deal food onto two stacks, and keep a donkey with secret tastes from choosing either.">
  <link rel="icon" href="/icon.svg">
  %SCRIPTS%
  %STYLES%
</head>
<body></body>
</html>
