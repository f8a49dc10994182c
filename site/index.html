<!doctype html>
<html lang="en">
<head>
  <meta charset="utf-8">
  <meta name="viewport" content="width=device-width, initial-scale=1">
  <title>Right the Ankylosaur</title>
  <meta name="description" content="A balance puzzle. Wriggle an upturned dinosaur down a rocky gully and onto its feet.">
  <link rel="icon" href="/icon.svg">
  %SCRIPTS%
  %STYLES%
</head>
<body></body>
</html>
