.rolling { animation: jolt 0.7s ease-in-out infinite alternate }
.rolling .wheel { animation: turn 1.6s linear infinite }

@keyframes turn { to { transform: rotate(360deg) } }
@keyframes jolt { to { transform: translateY(-1.5px) rotate(0.4deg) } }
