// Says why a file wasn't opened or loaded.

pub view Refusal(message: Str, on.dismiss) {
  <div class="alert danger row" role="alert">
    <span>{message}</span>
    <button class="small end" on.click={on.dismiss()}>"Dismiss"</button>
  </div>
}
