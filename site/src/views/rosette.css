.rosette { width: var(--rosette, 3.6rem); height: auto; flex: none; }
.ribbon-blue { fill: #5b8fd0; }
.ribbon-red { fill: #d8503c; }
.ribbon-unearned { fill: var(--edge); opacity: 0.3; }
