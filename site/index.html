<!doctype html>
<html lang="en">
<head>
  <meta charset="utf-8">
  <meta name="viewport" content="width=device-width, initial-scale=1">
  <title>Fields Insured Together</title>
  <meta name="description" content="Replay a farm's past harvests to see what pooling its fields into insurance units gives up.">
  %SCRIPTS%
  %STYLES%
</head>
<body></body>
</html>
