<!doctype html>
<html lang="en">
<head>
  <meta charset="utf-8">
  <meta name="viewport" content="width=device-width, initial-scale=1">
  <title>Chalk Until Cockcrow</title>
  <meta name="description" content="Your chalk circle must keep one gap, so make the imps' shortest way in last until dawn.">
  %SCRIPTS%
  %STYLES%
</head>
<body></body>
</html>
