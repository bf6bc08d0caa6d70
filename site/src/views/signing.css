.unfinished { width: 100%; max-width: 50rem; margin-inline: auto }
