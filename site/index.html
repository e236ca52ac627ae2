<!doctype html>
<html lang="en">
<head>
  <meta charset="utf-8">
  <meta name="viewport" content="width=device-width, initial-scale=1">
  <meta name="description" content="Sail a wagon over salt flats using only travelers’ reports, and decide whom to believe.">
  <title>Hearsay Across the Salt</title>
  %SCRIPTS%
  %STYLES%
</head>
<body></body>
</html>
