<!doctype html>
<html lang="en">
<head>
  <meta charset="utf-8">
  <meta name="viewport" content="width=device-width, initial-scale=1">
  <title>Carry the Ember Home</title>
  <meta name="description" content="Keep an ember at the brightness you first saw, while the street makes it seem to change.">
  %SCRIPTS%
  %STYLES%
</head>
<body></body>
</html>
