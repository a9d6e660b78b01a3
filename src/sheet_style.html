<style>
  body { font: 12pt/1.4 Georgia, serif; max-width: 40em; margin: 2em auto; padding: 0 1em; }
  section + section { break-before: page; margin-top: 4em; }
  h1 { font-size: 1.6em; border-bottom: 2px solid; }
  h2 { font-size: 1.1em; margin-bottom: 0.3em; break-after: avoid; }
  p, ul { margin: 0; }
  ol li { margin-bottom: 0.6em; break-inside: avoid; }
  ol p { font-size: 1.25em; }
  ul { columns: 12em; }
  b { color: #14632e; }
  small { color: #555; margin-left: 0.5em; }
</style>
