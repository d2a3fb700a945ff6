<!doctype html>
<html lang="en">
<head>
  <meta charset="utf-8">
  <meta name="viewport" content="width=device-width, initial-scale=1">
  <title>Under the Painted Smile</title>
  <meta name="description" content="A puzzle of scans and pinpricks. Work out how a portrait was repainted, and uncover the face in an old letter.">
  %SCRIPTS%
  %STYLES%
</head>
<body></body>
</html>
