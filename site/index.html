<!doctype html>
<html lang="en">
<head>
  <meta charset="utf-8">
  <meta name="viewport" content="width=device-width, initial-scale=1">
  <title>Will I Make My Connection?</title>
  <meta name="description" content="A transfer guide to a made-up airport: which queues to join, how much time is left, and when to give up.">
  <link rel="icon" href="/icon.svg">
  %SCRIPTS%
  %STYLES%
</head>
<body></body>
</html>
