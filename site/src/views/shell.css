.shell > header { padding-inline: 1rem; background: #10233f; }
.shell > header nav { margin-inline: 0 auto; }
