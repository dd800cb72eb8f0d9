<!doctype html>
<html lang="en">
<head>
  <meta charset="utf-8">
  <meta name="viewport" content="width=device-width, initial-scale=1">
  <title>What I Actually Wear</title>
  <meta name="description" content="A daily outfit log that finds what holds your wardrobe together, what you pass over, and when laundry gets urgent.">
  <link rel="icon" href="/icon.svg">
  %SCRIPTS%
  %STYLES%
</head>
<body></body>
</html>
