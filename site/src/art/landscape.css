.far, .middle, .near, .tree, .clouds { transition: fill 0.8s; }
.far { fill: var(--far-hills); }
.middle { fill: var(--middle-hills); }
.near { fill: var(--field); }
.tree { fill: var(--leaves); }

.clouds { fill: #fff; opacity: 0.8; animation: drift 14s ease-in-out infinite alternate; }
.clouds.heavy { fill: #63728a; }
.sock { transition: rotate 0.8s; }

.gusts {
  fill: none;
  stroke: #fff;
  stroke-width: 2;
  stroke-linecap: round;
  stroke-dasharray: 110 90;
  animation: blow 1.6s linear infinite;
}

.rain {
  stroke: #eaf2fb;
  stroke-width: 1.3;
  stroke-dasharray: 14 46;
  opacity: 0.7;
  animation: fall 0.4s linear infinite;
}

@keyframes drift { to { translate: 26px 0; } }
@keyframes blow { to { stroke-dashoffset: -200; } }
@keyframes fall { to { stroke-dashoffset: -60; } }
