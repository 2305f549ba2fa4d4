<!doctype html>
<html lang="en">
<head>
  <meta charset="utf-8">
  <meta name="viewport" content="width=device-width, initial-scale=1">
  <title>Second Pass</title>
  <meta name="description" content="Tag open survey answers with themes, and look back whenever a new one turns up.">
  %SCRIPTS%
  %STYLES%
</head>
<body></body>
</html>
