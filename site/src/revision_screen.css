hgroup, .revision { width: 100%; max-width: 48rem; margin-inline: auto; overflow-wrap: anywhere }
textarea.wording { min-height: 16rem; max-height: 60vh }
