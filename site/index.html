<!doctype html>
<html lang="en">
<head>
  <meta charset="utf-8">
  <meta name="viewport" content="width=device-width, initial-scale=1">
  <meta name="description" content="A pipeline drill that asks where pressure is highest and lowest along hilly ground, and measures how much you neglect height or friction.">
  <title>Pressure Over the Hills</title>
  %SCRIPTS%
  %STYLES%
</head>
<body></body>
</html>
