<!doctype html>
<html lang="en">
<head>
  <meta charset="utf-8">
  <meta name="viewport" content="width=device-width, initial-scale=1">
  <title>Cut or Leave This Tree</title>
  <meta name="description" content="Thin a woodlot one tree at a time, and see the light, the exposure and the harvest change.">
  %SCRIPTS%
  %STYLES%
</head>
<body></body>
</html>
