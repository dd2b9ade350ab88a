<!doctype html>
<html lang="en">
<head>
  <meta charset="utf-8">
  <meta name="viewport" content="width=device-width, initial-scale=1">
  <title>Ride Return Times</title>
  <meta name="description" content="Run a roller coaster for a day: hand out return times, merge the lines and recover from a breakdown.">
  %SCRIPTS%
  %STYLES%
</head>
<body></body>
</html>
