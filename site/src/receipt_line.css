/* It lies in the board's padding, so that it moves nothing as it comes and goes. The sizes of
   screen are those in inbox_screen.css. */
.receipt { position: absolute; inset: 0.2rem 0.5rem auto; margin: 0; display: flex; align-items: center; justify-content: center; gap: 0.5rem; height: 1.3rem; line-height: 1.3; white-space: nowrap }
.receipt .to { overflow: hidden; text-overflow: ellipsis }
.receipt .badge { flex: none; padding-block: 0; font-size: inherit; line-height: inherit }

@media (height < 32rem) {
  .receipt { top: 0; height: 1.1rem; font-size: 0.8rem }
}

@media (width >= 60rem), (width >= 36rem) and (height >= 32rem) {
  .receipt { top: 0.85rem; height: 1.7rem; font-size: 1.4rem; line-height: 1.2 }
}
