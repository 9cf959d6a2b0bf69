<style>
  :root { color-scheme: light dark; }
  body { max-width: 50rem; margin: 2rem auto; padding: 0 1rem; font: 1rem/1.5 system-ui, sans-serif; }
  h1, h2, h3, h4, h5, h6 { margin: 2rem 0 0.5rem; }
  a { color: light-dark(#0b57d0, #8ab4f8); text-decoration: none; }
  a:hover { text-decoration: underline; }
  var { color: light-dark(#0a6b5c, #6fd6c3); }
  pre { padding: 0.75rem; overflow-x: auto; background: #8882; }
  .step { display: flex; gap: 0.5em; margin: 0.15rem 0 0.15rem calc(var(--depth) * 2em); }
  .marker { flex: none; min-width: 1.5em; text-align: right; color: inherit; }
  .usage { margin: 0.75rem 0 0; font-size: 0.875rem; }
  .usage + .usage { margin-top: 0; }
  .broken { text-decoration: underline wavy #d93025; }
  :target { background: #fc03; }
</style>
