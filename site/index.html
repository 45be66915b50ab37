<!doctype html>
<html lang="en">
<head>
  <meta charset="utf-8">
  <meta name="viewport" content="width=device-width, initial-scale=1">
  <title>The Slime Has the Key</title>
  <meta name="description" content="Build a dungeon for good reviews, while the resident slime carries off your keys.">
  <meta name="theme-color" content="#17121c">
  <link rel="icon" href="/slime.svg">
  %SCRIPTS%
  %STYLES%
</head>
<body></body>
</html>
