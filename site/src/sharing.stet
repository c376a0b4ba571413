// The part of the panel that only a made or received site has.
import ./custom { Custom }

pub view Sharing(own: Custom) {
  <section class="sharing" aria-label="Sending">
    if own.par is some(par) {
      <p class="par"><strong>"Par {par.ropes}"</strong></p>
    } else {
      <p class="par muted">"No par and no link yet. Your first quiet night here brings both."</p>
    }
  </section>
}
