<!doctype html>
<html lang="en">
<head>
  <meta charset="utf-8">
  <meta name="viewport" content="width=device-width, initial-scale=1">
  <title>Bowling Behind the Curtain</title>
  <meta name="description" content="Roll balls through unseen pins, and rebuild their picture from how many fall.">
  <meta name="theme-color" content="#150910">
  <link rel="icon" href="/icon.svg">
  %SCRIPTS%
  %STYLES%
</head>
<body></body>
</html>
