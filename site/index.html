<!doctype html>
<html lang="en">
<head>
  <meta charset="utf-8">
  <meta name="viewport" content="width=device-width, initial-scale=1">
  <meta name="description" content="Turns a roughly typed terrain map into edge and corner tiles, and lists the missing art.">
  <title>Rough Terrain to Tiles</title>
  %SCRIPTS%
  %STYLES%
</head>
<body></body>
</html>
