<style>
  body { margin: 0; font: 16px/1.5 system-ui, sans-serif; color: #1c2430; background: #f6f7f9 }
  nav { display: flex; gap: 1.5rem; align-items: center; padding: .7rem 1.5rem; background: #1c2430 }
  nav a { color: #fff; text-decoration: none }
  nav a:first-child { margin-right: auto; font-weight: 600 }
  main { max-width: 70rem; margin: 0 auto; padding: 0 1.5rem 3rem }
  h2 { margin-top: 2rem }
  table { width: 100%; border-collapse: collapse; background: #fff }
  th, td { padding: .4rem .7rem; border-bottom: 1px solid #d8dce3; text-align: left; vertical-align: top }
  td { overflow-wrap: anywhere }
  label { display: block; margin: .6rem 0 }
  label input, label textarea { display: block; box-sizing: border-box; width: min(100%, 26rem) }
  input, textarea, button { padding: .3rem .6rem; font: inherit }
  small { color: #566070 }
  .warning { padding: .5rem .8rem; border-left: 4px solid #b45309; background: #fef3c7 }
  .succeeded { color: #166534 }
  .done { padding: .1rem .5rem; border-radius: 4px; color: #166534; background: #dcfce7; white-space: nowrap }
  .failed, .device_absent { color: #b91c1c; font-weight: 600 }
</style>
