<!doctype html>
<html lang="en">
<head>
  <meta charset="utf-8">
  <meta name="viewport" content="width=device-width, initial-scale=1">
  <title>Streets Planned and Driven</title>
  <meta name="description" content="Match a garbage truck's wobbly trail to its planned route, and see which curbs were collected, passed or missed.">
  <link rel="icon" href="/icon.svg">
  %SCRIPTS%
  %STYLES%
</head>
<body></body>
</html>
