<!doctype html>
<html lang="en">
<head>
  <meta charset="utf-8">
  <meta name="viewport" content="width=device-width, initial-scale=1">
  <title>Milk to Cheese Flow Sheet</title>
  <meta name="description" content="A make sheet that follows a day’s milk and its fat through cream, curd and whey.">
  <link rel="icon" href="/icon.svg">
  %SCRIPTS%
  %STYLES%
</head>
<body></body>
</html>
