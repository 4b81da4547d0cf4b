.slider { display: grid; grid-template-columns: minmax(0, 1fr); align-items: center }
.slider > * { grid-area: 1 / 1 }

/* The margin is half the thumb's width, so that the thumb's middle is over its own minute. */
.track { display: flex; height: 10px; margin: 0 11px; overflow: hidden; border-radius: 5px }
.track span { flex: 1; background: var(--tone) }

input { width: 100%; height: 2rem; margin: 0; background: none; appearance: none; cursor: pointer }
input::-webkit-slider-runnable-track { height: auto; background: none }
input::-moz-range-track { background: none }

input::-webkit-slider-thumb {
  box-sizing: border-box;
  width: 22px;
  height: 22px;
  margin: 0;
  border: 5px solid var(--night);
  border-radius: 50%;
  background: #fff;
  box-shadow: 0 0 0 2px #fff;
  appearance: none;
}

input::-moz-range-thumb { width: 12px; height: 12px; border: 5px solid var(--night); border-radius: 50%; background: #fff }

.thresholds { display: flex; gap: 0.5rem; margin: 0; padding: 0; font-size: 0.78rem; list-style: none }
li { flex: 1; margin: 0; padding-left: 0.5rem; border-left: 4px solid var(--tone); line-height: 1.3 }
b { display: block }
