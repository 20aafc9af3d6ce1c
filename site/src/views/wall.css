.frame {
  position: relative;
  border: clamp(5px, 1vw, 12px) solid;
  border-color: #8d6640 #6d4c2f #583c25 #7a5636;
  border-radius: 4px;
  box-shadow: 0 14px 36px rgb(0 0 0 / 0.5);
}

#mosaic { position: absolute; inset: 0; width: 100%; height: 100%; overflow: visible; pointer-events: none }

.mortar { fill: #4a423c; stroke: var(--grout); stroke-width: 44; stroke-linejoin: round }
.wash { fill-opacity: 0.3; stroke-width: 20; stroke-dasharray: 50 42; stroke-linecap: round; stroke-linejoin: round }
.gap:has(.set) .wash { display: none }
