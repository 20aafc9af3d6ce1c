.frame {
  position: relative;
  container-type: inline-size;
  border: clamp(5px, 1vw, 12px) solid;
  border-color: #8d6640 #6d4c2f #583c25 #7a5636;
  border-radius: 4px;
  box-shadow: 0 14px 36px rgb(0 0 0 / 0.5);
}

#mosaic { position: absolute; inset: 0; width: 100%; height: 100%; overflow: visible; pointer-events: none }

.mortar { fill: #4a423c; stroke: var(--grout); stroke-width: 44; stroke-linejoin: round }
.wash { fill-opacity: 0.3; stroke-width: 20; stroke-dasharray: 50 42; stroke-linecap: round; stroke-linejoin: round }
.gap:has(.set) .wash, .vacated .wash { display: none }

/* A smaller mosaic has larger discs, so that they stay 12 pixels wide, or more with a larger font.
   That's their width on a mosaic of 310, and each later step comes at 310 over the scale before it.
   At the largest they still clear each other, even on the Rooster's comb. */
@container (width < max(310px, 19.375rem)) { #mosaic { --tag-scale: 1.25 } }
@container (width < max(248px, 15.5rem)) { #mosaic { --tag-scale: 1.55 } }
@container (width < max(200px, 12.5rem)) { #mosaic { --tag-scale: 1.9 } }
@container (width < max(163px, 10.1875rem)) { #mosaic { --tag-scale: 2.25 } }
