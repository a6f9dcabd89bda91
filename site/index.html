<!doctype html>
<html lang="en">
<head>
  <meta charset="utf-8">
  <meta name="viewport" content="width=device-width, initial-scale=1">
  <title>Balancing the Radiators</title>
  <meta name="description" content="Set the valves in a simulated house, so that every room is warm and the heat pump can run cooler.">
  %SCRIPTS%
  %STYLES%
</head>
<body></body>
</html>
