<!doctype html>
<html lang="en">
<head>
  <meta charset="utf-8">
  <meta name="viewport" content="width=device-width, initial-scale=1">
  <title>Flowers for a Fixed Date</title>
  <meta name="description" content="An interview that tells a flower grower how many stems she can promise for a wedding, and when to sow them.">
  %SCRIPTS%
  %STYLES%
</head>
<body></body>
</html>
