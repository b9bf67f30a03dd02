.new-document { width: 100%; max-width: 48rem; margin-inline: auto }
textarea { min-height: 16rem; max-height: 60vh }
