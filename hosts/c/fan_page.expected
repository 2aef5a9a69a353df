Build the page
  <body> is black
  <div class=banner> is black
  <h1 class=title> is black
  <em> is black
  <p> is black
Add .banner h1 { color: red }
  <h1 class=title> is red
  <em> is red
Add body { color: purple }
  <body> is purple
  <div class=banner> is purple
  <p> is purple
Add h1 { color: purple }
  nothing changes
Why is <h1 class=title> red?
  .banner h1 { color: red } wins
  h1 { color: purple } loses: the winning rule is more specific
  body { color: purple } on <body> loses: it's only inherited, and the winner applies directly to the element
Change her rule to .banner .title { color: purple }
  <h1 class=title> is purple
  <em> is purple
Paste style="color: green" into <h1 class=title>
  <h1 class=title> is green
  <em> is green
Why is <h1 class=title> green?
  style="color: green" wins
  .banner .title { color: purple } loses: the winner is in the element's own style="...", which beats a rule
  .banner h1 { color: red } loses: the winner is in the element's own style="...", which beats a rule
  body { color: purple } on <body> loses: it's only inherited, and the winner applies directly to the element
Change her rule to .banner .title { color: purple !important }
  <h1 class=title> is purple
  <em> is purple
Why is <h1 class=title> purple?
  .banner .title { color: purple !important } wins
  style="color: green" loses: the winner is marked !important, and this isn't
  .banner h1 { color: red } loses: the winner is marked !important, and this isn't
  body { color: purple } on <body> loses: it's only inherited, and the winner applies directly to the element
The browser has a { color: blue }
  nothing changes
Put a link in the heading
  <a> is blue
Add a { color: inherit }
  <a> is purple
Why is <a> purple?
  a { color: inherit } wins
  a { color: blue } loses: it's only a browser default, and the page's own styles come first
