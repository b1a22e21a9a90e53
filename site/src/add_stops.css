.add-stops :global(td.wrap) { overflow-wrap: anywhere }
